X^Øö.šÔÌz¡å×²¬¼!^†Y¿eôÛ27v".…íõe