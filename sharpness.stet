// Measures a lens's sharpness from the slanted edges in a photograph of a chart.

import ./measure/edge
