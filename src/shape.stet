// The size of a scan, and the energies of its channels.

// The limits are the file format's. They keep a channel's total over the scan below 2^56.
pub type Side = Int where 1 <= it <= 1 << 20
pub type Channels = Int where 1 <= it <= 1 << 16

// A file has room for this many basis spectra.
pub const max_spectra = 16

// Pixels are numbered row by row, from the top left. Channel 0 is centered on `first_ev`.
pub data Shape {
  width: Side,
  height: Side,
  channels: Channels,
  ev_per_channel: F64 = 10.0,
  first_ev: F64 = 0.0,
} where ev_per_channel > 0.0 and ev_per_channel.is_finite() and first_ev.is_finite()

// Pixels are read, worked on and stored in runs of this many, so that a byte names one in its run.
pub const tile_pixels = 256

pub fn Shape.pixels(self) -> Size { @width * @height }

pub fn Shape.energy_of(self, channel: Int) -> F64 { @first_ev + F64(channel) * @ev_per_channel }

internal fn Shape.tiles(self) -> Size { @pixels().ceil_div(tile_pixels) }

// Only the last tile may be short.
internal fn Shape.pixels_in(self, tile: Size) -> Size {
  require tile < @tiles()

  min(tile_pixels, @pixels() - tile * tile_pixels)
}

// The channels from `first` up to, but not including, `end`.
pub data Span { first: Size, end: Size }
