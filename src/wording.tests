expect ends_sentence(each("end.", "end?\"", "end.[2]", "end.¹", "end.*", "end.2", "1999.", "終。"))
expect ends_sentence(each("„Ende.“", "‚Ende!‘", "»Ende?«"))
expect not ends_sentence(each("end", "end,", "end[2]", "3.5", "Mrs.", "12", "*"))
expect is_list_marker(each("-", "•", "1.", "12)", "(b)", "a)"))
expect not is_list_marker(each("a", "J.", "1999.", "end.", "()", "."))
