// The GNU C library's complex functions. libm.c answers the port.
//
// Each operation takes a whole list, since a call to the library's process costs far more than one
// of these functions does.
import ./complex { Complex }

pub port Libm {
  cpow(bases: [Complex], exponent: F64) readonly -> List<Complex>
    guarded claim result.size == bases.size

  csqrt(values: [Complex]) readonly -> List<Complex>
    guarded claim result.size == values.size

  ctanh(values: [Complex]) readonly -> List<Complex>
    guarded claim result.size == values.size
}
