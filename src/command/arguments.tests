fn is_new_name(text: Str) -> Bool { Name.of(text) is some(name) and NewName.of(name) is not none }

test "no character that Unicode shows as nothing can be a new name, or start one" {
  property = each("White_Space", "Default_Ignorable_Code_Point")
  ranges = unicode.property_ranges(property) else panic("Unicode has both properties")
  for range in ranges.chunks(2) {
    for code in range[0]..=range[1] {
      blank = Char.of(u32(code)) else panic("each is a character")
      for name in ["{blank}", "{blank}{blank}", "{blank}1P", "1P {blank}"] {
        expect not is_new_name(name)
      }
    }
  }
}

test "a new name can be in any script, with the joiners that it needs" {
  expect is_new_name(each("No. 1 port", "Sa\u{303}o Tome\u{301}", "上海", "بندر\u{200c}عباس"))
  expect is_new_name(each("കണ്ണൂര്\u{200d}", "葛\u{e0100}"))
}

// The number sign and the space after it are one grapheme.
expect not is_new_name("1\u{600}\u{a0}")
