import browser
import icons { Icon }

pub fn offer(name: Str, text: Str) { Files.download(File([text], name)) }

pub view RescueButton(text: Str, children: view()) {
  <button type="button" on.click={offer("assortment-unreadable.json", text)}>children()</button>
}

pub view ExportButton(...button) {
  <button type="button" class="ghost" ...><Icon name={icons.download}/>"Export"</button>
}
