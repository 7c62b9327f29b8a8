# Eight dancers, in meters. x runs across the stage, and y from front to back.
speed 0.6
distance 1
stage -5 0 to 5 7

dancer Ann at -3.5 6
dancer Bo at -2.5 6
dancer Cy at -1.5 6
dancer Dee at -0.5 6
dancer Eli at 0.5 6
dancer Fay at 1.5 6
dancer Gus at 2.5 6
dancer Hal at 3.5 6

formation Ring in 8 counts
spot 0 5
spot 1.1 4.6
spot 1.5 3.5
spot 1.1 2.4
spot 0 2
spot -1.1 2.4
spot -1.5 3.5
spot -1.1 4.6

formation Columns in 4 counts
spot -0.5 2
spot -0.5 3
spot -0.5 4
spot -0.5 5
spot 0.5 2
spot 0.5 3
spot 0.5 4
spot 0.5 5

formation Rows in 8 counts
spot -1.5 2
spot -0.5 2
spot 0.5 2
spot 1.5 2
spot -1.5 3
spot -0.5 3
spot 0.5 3
spot 1.5 3
