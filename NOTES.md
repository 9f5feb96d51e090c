# Notes

## Rules that must always hold
1. Putting the shared words back on each item gives my phrases, exactly and in their order.
2. Every span lies inside the text, and points at its item's words.
3. Nothing is factored unless every item in the group shares it, and no item is left with nothing.
4. A protected name is never split or altered.
5. When an item contains a comma, its list uses semicolons.
6. Two different groupings of the same phrases never read the same.
