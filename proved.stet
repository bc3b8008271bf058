// The package's laws, which are its promises about several calls. This module is only here for its
// proofs, and callers can't import it.
//
// The claims of the laws about schedules use nothing from parts/schedule_terms.stet, so they'd
// catch a slip made both there and in the code.

part laws/adding
part laws/between
part laws/comparing
part laws/renewals
part laws/weekends
part laws/cycles
part laws/charging
part proofs/laws

import time { Date }
import ./periods { MonthEnd, Period, Renewal, Schedule }
