// The terms that the collective sets for all of its members.

import json { Json }
import ./units { Amount, Count, Rate, Share, Surcharge }

pub data Collective is Json {
  hourly_rate: Rate,
  share_percent: Share,                 // of what the buyer pays
  wholesale_markup_percent: Surcharge,  // on the lowest price
  retail_markup_percent: Surcharge,     // on the wholesale price
  yarn_waste_percent: Surcharge,        // for ends, the weft's crimp and the thread in the seams
  yarns: Map<Text, YarnPrice>,          // by color
}

// A skein, a cone or a pound: how long it is, and what it costs.
pub data YarnPrice { meters: Count, price: Amount }
