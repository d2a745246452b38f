// What's showing, apart from the design.

pub type Sheet = export | points | help

pub var sheet: Sheet? = none
pub var shows_handles = true

pub fn open(wanted: Sheet) { @sheet = wanted }

pub fn close() { @sheet = none }

pub fn toggle_handles() { @shows_handles = not @shows_handles }
