# eisfit

Fits competing circuit models to a test cell's impedance sweep, and reports the electrolyte's
conductivity only when the sweep determines it.
