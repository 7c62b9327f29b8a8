// Why a sheet reads back by its lines and its words.
part of sheets

spec fn is_word(text: [u8]) -> Bool {
  text.size > 0 and every byte in text { byte > ' ' }
}

spec fn Row.is_neat(self) -> Bool {
  is_word(@count) and is_word(@x) and is_word(@y) and not @step.has('\n') and not @remark.has('\n')
}

spec fn Row.tells(self, count: Int, place: Point, decimals: Decimals) -> Bool {
  @is_neat()
    and @count == signed_decimal(count)
    and @x == fixed_point_text(place.x / grid.spacing(decimals), decimals)
    and @y == fixed_point_text(place.y / grid.spacing(decimals), decimals)
}

proof fn first_word(spaces: Int, word: [u8], rest: [u8]) {
  require is_word(word), rest.size > 0 and rest[0] == ' '
  claim (repeated_byte(' ', spaces) + word + rest).word_list() == [word] + rest.word_list()
}

proof fn next_word(word: [u8], width: Int, rest: [u8]) {
  require is_word(word)
  claim ("  " + word.pad_start(width, ' ') + ("  " + rest)).word_list()
    == [word] + ("  " + rest).word_list()
}

proof fn three_words(count: [u8], x: [u8], y: [u8], widths: Widths, rest: [u8]) {
  require is_word(count), is_word(x), is_word(y)

  spec line = count.pad_start(widths.count, ' ')
    + "  "
    + x.pad_start(widths.x, ' ')
    + "  "
    + y.pad_start(widths.y, ' ')
    + "  "
    + rest
  claim begins_with_words(line, count, x, y)

  from_y = y.pad_start(widths.y, ' ') + ("  " + rest)
  from_x = x.pad_start(widths.x, ' ') + ("  " + from_y)
  first_word(widths.count - count.char_count(), count, "  " + from_x)
  next_word(x, widths.x, from_y)
  next_word(y, widths.y, rest)
}
