// The clipboard is behind a port of our own, since that's the only way for a test to have it
// refuse.

pub port Copier {
  write(text: Str) within forever -> copied | refused
}

pub data BrowserCopier {}

pub BrowserCopier is Copier {
  fn write(self, text: Str) -> Copier.write {
    claim before Clipboard.write(written) { written == text }
    claim if succeeds { (result is :copied) == (Clipboard.write returned true) }

    if await Clipboard.write(text) { :copied } else { :refused }
  }
}
