// What the page tests wait for. The page's clock is simulated, so a whole second costs little.
import test_tabs { wait }

// A built house's best possible, and a hint in one, are worked out on another thread. A link to a
// built house opens only after that, and so does a reload in one.
pub fn wait_for_search() { wait(1s) }

// A built house reaches the disk, and other tabs, a moment after it's changed. Scores and routes
// are saved at once.
pub fn wait_for_save() { wait(1s) }

// The saved houses are read a moment after the page opens.
pub fn wait_for_shelf() { wait(1s) }

pub fn wait_for_animation() { wait(1s) }
