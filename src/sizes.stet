// The sizes that are asked of an edge's first and last cells.

pub type Reynolds = F64 where 1e3 <= it <= 1e9
