// The kinds of image that a plane may be. An image is recognized by its first bytes, and is stored
// and served as it was sent, without being decoded.

pub table ImageFormat | media_type: Str {
  png                 | "image/png"
  jpeg                | "image/jpeg"
  tiff                | "image/tiff"
}

pub fn recognize(bytes: [u8]) -> ImageFormat? {
  match bytes {
    [0x89, 'P', 'N', 'G', '\r', '\n', 0x1a, '\n', ..] => :png
    [0xff, 0xd8, 0xff, ..] => :jpeg
    // TIFF has either byte order, and BigTIFF has 43 in place of 42.
    ['I', 'I', 42 | 43, 0, ..] | ['M', 'M', 0, 42 | 43, ..] => :tiff
    else => none
  }
}

expect recognize([0x89, 'P', 'N', 'G', 13, 10, 26, 10, 0]) == :png
expect recognize([0xff, 0xd8, 0xff, 0xe0]) == :jpeg
expect recognize(['I', 'I', 42, 0]) == :tiff and recognize(['M', 'M', 0, 43]) == :tiff
expect recognize("<svg/>") is none and recognize([]) is none
