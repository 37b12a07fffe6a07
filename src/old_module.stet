// The way in to the C module in legacy/. old_module.c answers the port.
import ./slices { Answer, Layout }

pub type Digits = Text where it.size > 0 and it.bytes.all(byte => byte is '0'..='9')

// A number as the request spells it, and the low 32 bits that the old parser makes of it.
pub data Numeral { digits: Digits, wrapped: u32 }

// One range of a request: FIRST-LAST, FIRST- or -COUNT.
pub type ParsedRange = between(Numeral, Numeral) | onward(Numeral) | suffix(Numeral)

pub data Malformed { offset: Size }

pub port OldModule {
  parse(header: Str) readonly -> List<ParsedRange> fails Malformed
  locate(layout: Layout, request: [ParsedRange]) readonly -> Answer
}
