// The colors that tiles come in. `letter` stands for one in a picture, and `shade` is its number
// among a terminal's 256 colors.
pub table Color | letter: Char | shade: u8 {
  white         | 'W'          | 255
  red           | 'R'          | 196
  orange        | 'O'          | 208
  yellow        | 'Y'          | 226
  green         | 'G'          | 41
  blue          | 'B'          | 33
  purple        | 'P'          | 135
  brown         | 'N'          | 130
}
