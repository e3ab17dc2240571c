# Card mosaics for the stands
A library for Rust programs that projects a design onto stadium seating, and gives each seat a colored card from the club's stock.
