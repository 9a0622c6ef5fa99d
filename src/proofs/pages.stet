// Why a strip is right once its marks are on.
part of page

proof fn marks_go_over(marked: [Run], lined: [Run], over: [Run], rows: Rows, scene: Scene) {
  require over.size > runs.lanes + 1, rows.size() < runs.position_limit
  require mark_runs.are_overlaid(marked, lined, over[..over.size - 1 - runs.lanes])
  require every pixel: Pixel {
    if rows.has(pixel) {
      map_runs.shows_with_lines(scene, runs.ink_at(lined, rows.position_of(pixel)), pixel)
        and is_marked_right(
          mark_runs.mark_at(over, rows.position_of(pixel)),
          pixel,
          scene.plan.spots,
          scene.readings,
          scene.scale.warning(),
        )
    }
  }

  claim are_right(marked, rows, scene)

  prove every pixel: Pixel {
    if rows.has(pixel) {
      is_right(runs.ink_at(marked, rows.position_of(pixel)), pixel, scene)
    }
  } by {
    rows.position_is_inside(pixel)
  }
}
