const letters = "ÀÁÂÃÄÅÆÇÈÉÊËÌÍÎÏÐÑÒÓÔÕÖØÙÚÛÜÝÞßàáâãäåæçèéêëìíîïðñòóôõöøùúûüýþÿ"
const added = "{letters}£§€"

fn dots_of(character: Char) -> List<Row> {
  number = code(character) else panic("the font doesn't have {character}")
  List.filled_by(height, y => row(number, y))
}

fn all_characters() -> List<Char> {
  List.filled_by(95, index => Char(u8(32 + index))) + added.char_list()
}

expect letters.char_count() == 62
expect dots_of('\u{a0}') == dots_of(' ') and dots_of(' ').all(dots => dots == 0)

test "the font has no other characters" {
  known = Set.of(all_characters() + ['\u{a0}'])
  for number in 0..0x11000 {
    character = Char.of(u32(number)) else continue
    expect (code(character) is not none) == known.has(character)
  }
}

test "no two characters look the same" {
  expect Set.of(all_characters().map(character => dots_of(character))).size == 95 + 65
}

test "each added character stands on the baseline, and only tails go below it" {
  for character in added.chars {
    dots = dots_of(character)
    expect dots[6] != 0
    expect (dots[7] != 0) == "Ççýþÿ".char_list().has(character)
  }
}
