# Notes

## Open questions for the owner
- **Should a clump of touching grains ever be fired at?** A puff would take the good grains in it too, so
  today it never is. A bad grain in a clump, or a stone that's bigger than any grain, stays in the rice.
- **Is a blue backdrop all right?** The spec names no camera. The library expects RGB rows of white rice
  against bright blue, so that even a black grain has an outline.
- **Should a reject be spared when a good grain falls right beside it?** Today it's fired at, and the air may
  take its neighbor too.

## Rules that must always hold
1. A grain is judged once and as a whole, even if it first appears as pieces that join farther down.
2. A grain within my limits is never marked as a reject, even if it touches another good one, or the camera
   saw only part of it.
3. A lone grain that's seen whole and is outside my limits is rejected, and I'm told the true reason.
4. Every puff is timed for the grain that earned it, on the jets that this grain passes.
5. If it's too late to fire, nothing fires, and I see that counted as a miss.
6. A refused row disturbs no grain and fires nothing, and no row makes the sorter ask for memory.
