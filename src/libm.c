// The C side of libm.stet.
// cc: -lm
#include <complex.h>
#include "stet.h"

// Unlike re + im * I, CMPLX keeps infinities and the sign of a zero.
static double complex to_c(Complex z) { return CMPLX(z.re, z.im); }

static Complex from_c(double complex z) { return (Complex){.re = creal(z), .im = cimag(z)}; }

// Stet frees the list when the call ends.
static ComplexList new_list(size_t size) {
  return (ComplexList){.data = stet_allocate(size * sizeof(Complex)), .size = size};
}

static ComplexList apply(double complex function(double complex), ComplexList values) {
  ComplexList results = new_list(values.size);
  for (size_t i = 0; i < values.size; i++) results.data[i] = from_c(function(to_c(values.data[i])));
  return results;
}

static ComplexList libm_cpow(ComplexList bases, double exponent) {
  ComplexList powers = new_list(bases.size);
  for (size_t i = 0; i < bases.size; i++) powers.data[i] = from_c(cpow(to_c(bases.data[i]), exponent));
  return powers;
}

static ComplexList libm_csqrt(ComplexList values) { return apply(csqrt, values); }

static ComplexList libm_ctanh(ComplexList values) { return apply(ctanh, values); }
