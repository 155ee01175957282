# Pixel Art Line Doctor

A command that finds the exactly straight runs in a text image's one-pixel strokes, and suggests the smallest local edits for uneven stair steps and doubled corners.
