import browser
import icons { Icon }

// The mark at the start tells a spreadsheet that the file is UTF-8.
pub fn save_csv(name: Str, text: Str) { Files.download(File(["\u{feff}{text}"], name)) }

pub view DownloadButton(children: view(), ...button) {
  <button type="button" ...><Icon name={icons.download}/>children()</button>
}
