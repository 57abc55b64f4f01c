// What there is to see partway through a macro.
import ./events { Control, Event, Millis, Point }
import ./form { Form }
import ./meaning { Clicks, Context }

pub data Scene {
  form: Form = Form {},
  held: List<Control> = [],
  pointer: Point? = none,
  // The kind of the latest click.
  clicks: Clicks = :single,
}

pub fn scene_after(events: [Event]) -> Scene {
  var scene = Scene {}, context = Context {}
  for event in events {
    scene.form.apply(context.meaning(event))
    context = context.after(event)
    if event.action.pressed() is some(control) { scene.held.push(control) }
    if event.action.released() is some(control) { scene.held.retain(other => other != control) }
    if event.action.point() is some(point) { scene.pointer = point }
  }

  scene.clicks = context.last_click?.clicks else :single
  scene
}
