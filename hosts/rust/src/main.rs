//! Plans the sample mosaic, and prints its packing list.

use club::{print, sample};
use stet_mosaic::{fill, Plan};

fn main() -> Result<(), Box<dyn std::error::Error>> {
    let (design, stand, stock) = (sample::design(200), sample::stand(), sample::stock());
    let mut plan = Plan::with_defaults();
    fill(&mut plan, &design, &stand, &sample::VIEWPOINT, &stock)?;
    print!("{}", print::packing_list(&plan, &sample::COLOR_NAMES));
    Ok(())
}
