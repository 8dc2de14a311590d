# Airflow Grid Blocks

A full-screen terminal program for dividing the air around a wing section into the cells of a
calculation grid.
