// Names the transfers that a count canceled. They're kept in words, since the register that names
// them may be replaced while they're shown.
import ../rules/register { Register }
import ../rules/stock { Transfer }
import ../wording { count, transfer_name }

pub fn describe(register: Register, transfers: [Transfer]) -> List<Text> {
  transfers.map(it => transfer_name(register, it))
}

pub view CanceledTransfers(cause: Str, lines: List<Text>) {
  // This shows as much of the list as fits below its first line. An import's action couldn't, since
  // a scroll is ignored once the file's field has been replaced.
  task come_into_sight {
    restart on lines

    Window.scroll_into_view("canceled-lines")
    Window.scroll_into_view("canceled")
  }

  <div class="alert warning" role="alert">
    <div>
      <p id="canceled">
        "The {cause} canceled {count(lines.size, "transfer")}, since less was counted than was promised. Tell these stores:"
      </p>
      <ul id="canceled-lines">
        for index, line in lines key index { <li>{line}</li> }
      </ul>
    </div>
  </div>
}
