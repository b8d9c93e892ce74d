// Says which parts are shelves. A shelf is a flat panel that the design gives an allowed span.

import ./design { Design }
import ./geometry { Length }
import ./part { Part }

pub fn is_shelf(part: Part, design: Design) -> Bool {
  claim result == is_declared_shelf(part, design)

  allowed_span(part, design) is not none
}

// How far a part may span, or none if it isn't a shelf's.
pub fn allowed_span(part: Part, design: Design) -> Length? {
  claim result == declared_span(part, design)

  design.panels.get(part.panel)?.allowed_span
}

// Claims ask with these two, so that a slip above can't excuse a shelf from them too.
pub spec fn is_declared_shelf(part: Part, design: Design) -> Bool {
  declared_span(part, design) is not none
}

pub spec fn declared_span(part: Part, design: Design) -> Length? {
  design.panels.get(part.panel)?.allowed_span
}
