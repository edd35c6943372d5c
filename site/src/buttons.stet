// Which presses of the mouse belong to the page.

// The others are left for the browser's menu, which a Mac also opens for a click with Ctrl.
pub fn is_main(event: PointerEvent) -> Bool { event.button == 0 and not event.ctrl }

expect is_main(PointerEvent {}) and is_main(PointerEvent { touch: true })
expect not is_main(PointerEvent { button: 2 }) and not is_main(PointerEvent { ctrl: true })
