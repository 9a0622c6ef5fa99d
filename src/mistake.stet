// What can be wrong with an input file, whether it's the mesh or the log.

pub data Mistake { line: Int, message: Text }
pub data NotUtf8 {}
