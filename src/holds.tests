expect is_label(each("a", "Z", "year-end", "Q4_2026.final-", "Current", "current2"))
expect is_label("a".repeat(64)) and not is_label("a".repeat(65))
expect not is_label(each("", "current", "2026", ".a", "-a", "_a", "a b", "a/b", "a\n", "é", "café"))
