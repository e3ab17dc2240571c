//! Plans the sample mosaic, and prints its packing list. Given a file's name, it also saves an SVG
//! picture of the stand there, as seen from the viewpoint.

use club::{print, sample};
use stet_mosaic::{fill, project, Plan};

fn main() -> Result<(), Box<dyn std::error::Error>> {
    let (design, stand, stock) = (sample::design(200), sample::stand(), sample::stock());
    let mut plan = Plan::with_defaults();
    fill(&mut plan, &design, &stand, &sample::VIEWPOINT, &stock)?;
    print!("{}", print::packing_list(&plan, &sample::COLOR_NAMES));

    if let Some(path) = std::env::args_os().nth(1) {
        let patches = project(&stand, &sample::VIEWPOINT, design.width, design.height)?;
        std::fs::write(path, print::preview(&plan, &patches, &stock))?;
    }

    Ok(())
}
