// Any other press may open the browser's menu, which swallows the release, so it mustn't begin a
// drag. On a Mac that includes a click with Control.
pub fn is_plain_press(event: PointerEvent) -> Bool { event.button == 0 and not event.ctrl }
