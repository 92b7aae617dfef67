# correlate

Rearranges independently drawn columns so that they rise and fall together as requested, while every column keeps exactly the values it had.
