
1776610185 5005 13 2 4502
