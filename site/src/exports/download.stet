import browser

pub fn save_as(contents: Str, name: Str) { Files.download(File([contents], name)) }
