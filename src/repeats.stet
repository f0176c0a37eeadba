pub fn has_repeats<T: Key + Copy + Owned>(items: [T]) -> Bool { Set.of(items).size < items.size }

expect has_repeats([1, 2, 1]) and not has_repeats([1, 2, 3])
