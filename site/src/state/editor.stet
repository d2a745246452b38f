// The design that's being edited, and all that follows from it.
import ../rules/drawing { Drawing }
import ../rules/inset { inset_of }
import ../rules/outline { fit }
import ../rules/presets

pub var design = presets.all[0].design

pub live fitted = fit(@design)
pub live border = inset_of(@fitted, @design.border)
pub live finished = Drawing(@fitted, @border)
