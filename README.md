# Schema Walker

A terminal program that shows the tables that a SQL file defines.
