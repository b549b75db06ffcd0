# Notes

## Open questions for the owner
- **Does every species get a sample board?** The library doesn't insist, since a lone beam may have no offcut. Every schedule is read at the moisture of the load's wettest sample, so wood that's wetter than all the samples would be rushed.
- **Should a repeated weight be believed?** Here it isn't: a board that lost a corner weighs the same twice, and would pass for drier than it is. The way out is a new moisture test.
- **Should the heat come back by itself after a sensor failure?** Here it does, at the next good reading.
- **Is the humidifier a water mist or steam?** Mist is assumed, so it may run while the kiln is too hot. Steam would add heat.

## Rules that must always hold
1. The load moves on only when fresh weights of every sample show that the wettest is ready.
2. The temperature target never exceeds the limit of any species in the load.
3. No stage is hotter or drier than any species' schedule allows at that moisture.
4. An implausible weight is never used, and I'm asked to weigh that board again.
5. When an air sensor has failed, the heat is off.
6. The load isn't called finished until it has been evened out, and every sample is in the final range.
