// Hands a file to the browser.

import browser

// Without the byte-order mark, Excel garbles letters such as ä and đ.
pub fn save_sheet(name: Str, text: Str) { Files.download(File(["\u{feff}{text}"], "{name}.csv")) }

pub fn save_json(name: Str, text: Str) { Files.download(File([text], "{name}.json")) }
