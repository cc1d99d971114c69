expect is_title("Fono ma Tutuila, Sāmoa")
expect not is_title("") and not is_title("  ") and not is_title("a\nb")
