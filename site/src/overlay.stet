// Which of the two dialogs that open from the top of the page is showing, if either is.
pub type Overlay = levels | help

pub var shown: Overlay? = none

pub fn show(wanted: Overlay) { @shown = wanted }

pub fn close() { @shown = none }
