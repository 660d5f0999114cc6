# Handling policy for homeware

+-- Fragile -----------------+
|                            |
|  Bubble wrap  +------------+-- Imported ---------+
|               | Wrap and   |                     |
|               | inspect    |  Check customs      |
+---------------+------------+  papers             |
                |                    +-------------+-- Oversized --+
                |                    | Use bonded  |               |
                |                    | freight     |  Two-person   |
                +--------------------+-------------+  lift         |
  Ship as usual                      |                             |
                                     +-----------------------------+
