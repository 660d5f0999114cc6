                +-- Imported --+
                | Check papers |
+-- Fragile ----+--------------+--------------+   +-- Oversized --+
|  Bubble wrap  |   Inspect    |  Double box  |   |               |
+---------------+--------------+--------------+   +---------------+
                |              |
                +--------------+
