# Notes

## Open questions
- SPEC.md says "the Wolfe conditions". This package uses the strong ones, which imply the weak ones.
- SPEC.md doesn't say what happens when the start, or the value or gradient there, isn't finite.
  No run begins: the call fails, and says which of the three it was.

## Rules that must always hold
1. Every step that's taken meets the Wolfe conditions, and strictly lowers my objective to a finite
   value. So the point that I get back is never worse than my start.
2. The value and gradient that I'm given are my objective's, at the point that I'm given.
3. Every run ends, within its budget, and the reason that it gives is true.
4. If I pause between iterations and resume, I get the same path as an unbroken run.
5. Apart from my objective, an iteration's memory and time grow with vector size times history
   length, however long the run has been going.
6. The gradient checker doesn't pass a wrong gradient, or blame a right one.
