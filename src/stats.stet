// Arithmetic that both levels use.
pub fn mean<T>(items: [T], value: fn(T) -> F64) -> F64 {
  items.sum(item => value(item)) / F64(items.size)
}
