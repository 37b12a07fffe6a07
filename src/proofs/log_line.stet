part of log_line

// In UTF-8, only a tab's own byte stands for a tab.
proof fn tab_is_a_byte(bytes: [u8]) {
  require not bytes.has('\t')
  claim not utf8_chars(bytes).has('\t')

  if bytes.size > 0 and utf8_whole(bytes, 0) { tab_is_a_byte(bytes[utf8_width(bytes[0])..]) }
}
