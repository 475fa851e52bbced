// A visitor's anonymous id. The server makes it up at random and keeps it in a cookie. Whoever
// knows an id can use its place, so it mustn't be guessable.
pub type Visitor = distinct i128
