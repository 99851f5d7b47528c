// Rules that span several calls. Each function makes the real calls, and is only here to be proved.

import ./aeration { Basin }

pub fn more_ammonia_never_gets_less_oxygen(basin: Basin, less: Int, more: Int) -> Bool {
  require less <= more
  claim result

  var cleaner = copy basin, dirtier = copy basin
  cleaner.step(less) <= dirtier.step(more)
}
