о”нт§Х°±0яђrґА«vZ¬—PХ‡*3¦н)S{?^