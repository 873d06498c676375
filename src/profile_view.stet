// The panel beside a place's table.
import extra/term_ui as ui
import extra/tui
import ./profile { condensed, Profile, Share }
import ./styles { bar, bars }

// This lines the two charts up with each other, unless one has a longer name.
const min_name_width = 12

pub fn show(name: Str, profile: Profile, width: Size) {
  ui.panel(name, width: :fixed(width), height: :fill, gap: 1, padding: (1, 0), () => {
    ui.text(profile.description)
    ui.with_size((columns, rows) => {
      peoples = condensed(profile.peoples, rows / 3 + 1)
      chart(peoples, columns)
      ui.label("")
      chart(condensed(profile.trades, max(rows - peoples.size - 1, 1)), columns)
    })
  })
}

fn chart(shares: [Share], width: Size) {
  most = shares.map(share => share.count).max() else return
  count_width = most.with_commas().size + 1

  // The counts get room first, then the names, and the bars have what's left.
  room = max(width - count_width - 1, 0)
  longest = shares.map(share => tui.display_width(share.name)).max() else 0
  name_width = min(max(longest, min_name_width), room)
  bar_width = room - name_width
  for share in shares {
    ui.row(() => {
      ui.label(share.name, width: :fixed(name_width))
      ui.label(share.count.with_commas(), align: :right, width: :fixed(count_width))
      ui.label(" {bar(share.count, most, bar_width)}", style: bars, width: :fixed(bar_width + 1))
    })
  }
}
