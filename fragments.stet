// Joins handwritten SQL fragments with their bound values.

pub module
