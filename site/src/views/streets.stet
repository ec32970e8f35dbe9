// The streets, where each house is a puzzle, and lights up when it's solved.
import widgets/tabs
import ../address
import ../choices
import ../game
import ../rules/door { Door, Street, doors_per_street }

pub view Streets() {
  var street = choices.last_door.street

  task follow_door {
    restart on game.scene
    if game.scene is :street(door) { @street = door.street }
  }

  // The arrow keys belong to the tabs here, and mustn't also move about the table.
  <nav
    id="streets"
    class="streets"
    aria-label="Doors"
    on.keydown={if event.key.starts_with("Arrow") { event.stop_propagation() }}
  >
    <tabs.Tabs
      id="street"
      aria-label="Streets"
      items={Street.all}
      selected={@street}
      on.select={@street = value}
    >
      view label(each_street) {
        <span class="name">{each_street.title}</span>
        <small>
          "{each_street.level} · {game.progress.opened_on(each_street)}/{doors_per_street}"
        </small>
      }
    </tabs.Tabs>
    <tabs.Panel id="street">
      <div class="houses street-{@street.name}">
        for number in 1..=doors_per_street { <House door={Door { street: @street, number }}/> }
      </div>
    </tabs.Panel>
  </nav>
}

// Each house takes its outline from its number, so that the street isn't all alike.
table outline(style: Int) -> Literal {
  0    => "M1 70V30L20 12l19 18v40z"
  1    => "M1 70V26l6-9h4V9h6v8h16l6 9v44z"
  2    => "M1 70V28h6v-8h6v-8h14v8h6v8h6v42z"
  3    => "M1 70V32l19-11 7 4v-9h6v12l6 4v38z"
  else => "M1 70V27q10-1 11-10a8 8 0 0 1 16 0q1 9 11 10v43z"
}

view House(door: Door) {
  live is_opened = game.progress.opened.has(door)
  live is_begun = not game.progress.sheet_at(door).is_blank()
  live state = if @is_opened { ", solved" } else if @is_begun { ", begun" } else { "" }

  <a
    class="house"
    class.opened={@is_opened}
    class.begun={@is_begun}
    href={address.link_to(door)}
    aria-label="{door.address()}{@state}"
    aria-current={if game.scene == :street(door) { "page" }}
  >
    <svg viewBox="0 0 40 70" aria-hidden="true">
      <path class="walls" d={outline((door.number * 3 + door.number / 4 + Int(door.street)) % 5)}/>
      <path class="windows" d="M8 34h8v10H8zM24 34h8v10h-8z"/>
      <path class="entrance" d="M14.5 70V57a5.5 5.5 0 0 1 11 0v13z"/>
    </svg>
    <span>"{door.number}"</span>
  </a>
}
