// The clipboard. This is a port so that a test can have it refuse.
pub port Copier {
  write(text: Str) within forever -> Bool
}

pub data BrowsersClipboard {}

pub BrowsersClipboard is Copier {
  fn write(self, text: Str) -> Copier.write { :ok(await Clipboard.write(text)) }
}
