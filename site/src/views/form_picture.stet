// Draws the practice form as it is in a scene.
import ../rules/events { Point }
import ../rules/form { Form, pixels_per_gigabyte }
import ../rules/layout { Part, character_width, inset, part_height }
import ../rules/meaning { Clicks }
import ../rules/scene { Scene }
import ../rules/text_box { TextBox }

pub view FormPicture(scene: Scene, shows_pointer: Bool) {
  live form = scene.form

  <svg viewBox="0 0 {layout.width} {layout.height}" aria-hidden="true">
    <Label text="Name" part={:name}/>
    <Label text="Email" part={:email}/>
    <Label text="Seats" part={:fewer}/>
    <Label text="Storage" part={:storage}/>
    for part in Part.all {
      <g
        class="part part-{part.name}"
        class.focused={@form.focus == part}
        class.pressed={@form.grabbed == part}
        transform="translate({part.left} {part.top})"
      >
        <rect class="face" width={part.width} height={part_height} rx="7"/>
        <Contents part={part} form={@form}/>
      </g>
    }
    <text class="value seats" x="156" y={Part.fewer.top + 21} text-anchor="middle">
      "{@form.seats}"
    </text>
    <text class="value gigabytes" x="400" y={Part.storage.top + 21} text-anchor="end">
      "{@form.storage} GB"
    </text>
    if shows_pointer and scene.pointer is some(point) {
      <Pointer point={point} is_down={scene.held.has(:button)} clicks={scene.clicks}/>
    }
  </svg>
}

view Label(text: Str, part: Part) {
  <text class="label" x="20" y={part.top + 21}>{text}</text>
}

view Contents(part: Part, form: Form) {
  match part {
    :name => <Characters box={form.name} is_focused={form.focus == part}/>
    :email => <Characters box={form.email} is_focused={form.focus == part}/>
    :fewer => <path class="sign" d="M11 16h10"/>
    :more => <path class="sign" d="M11 16h10M16 11v10"/>
    :storage => {
      filled = form.storage * pixels_per_gigabyte
      <rect class="rail" x={inset} y="13" width={100 * pixels_per_gigabyte} height="6" rx="3"/>
      <rect class="filled" x={inset} y="13" width={filled} height="6" rx="3"/>
      <circle class="thumb" cx={inset + filled} cy="16" r="8"/>
    }
    :admin => {
      <rect
        class="tick-box"
        class.ticked={form.is_admin}
        x="6"
        y="7"
        width="18"
        height="18"
        rx="4"
      />
      if form.is_admin { <path class="tick" d="M10 16l4 4 6-8"/> }
      <text class="value" x="32" y="21">{part.label}</text>
    }
    :add => <text class="caption" x={part.width / 2} y="21" text-anchor="middle">{part.label}</text>
  }
}

// Each character has a cell of its own, so that the caret is where the model says, in any font.
view Characters(box: TextBox, is_focused: Bool) {
  live width = (box.end() - box.start()) * character_width

  if @width > 0 {
    <rect
      class="highlight"
      x={inset + box.start() * character_width}
      y="6"
      width={@width}
      height="20"
    />
  }
  <text class="typed" y="21" text-anchor="middle">
    for index, character in box.characters key index {
      <tspan
        x={inset + index * character_width + character_width / 2}
        class.selected={box.start() <= index < box.end()}
      >
        "{character}"
      </tspan>
    }
  </text>
  if is_focused and @width == 0 {
    <rect class="caret" x={inset + box.caret * character_width} y="7" width="1.5" height="18"/>
  }
}

// There's a ring for each click of a double or triple click.
view Pointer(point: Point, is_down: Bool, clicks: Clicks) {
  <g class="pointer" style.translate="{point.x}px {point.y}px">
    if is_down {
      for ring in 0..=Int(clicks) { <circle class="ring" r={9 + 5 * ring}/> }
    }
    <path d="M0 0v17l4.5-4 3 7 3-1.3-3-6.7h6z"/>
  </g>
}
