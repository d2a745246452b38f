// Has the camera measure the stage again whenever it, or something that lies over it, changes.
import page
import ../state/camera

// These draw nothing. They're views so that each element can have a task of its own.
pub view SightWatcher() {
  for selector in ["#stage"] + camera.overlays { <Watcher selector={selector}/> }
}

view Watcher(selector: Str) {
  task watch { await page.watch_rect(selector, _ => camera.update_sight()) }
}
