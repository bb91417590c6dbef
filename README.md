# addressreader
Labels the words of a typed postal address as unit, number, street, town and postcode.
