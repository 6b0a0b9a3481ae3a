# Air service, in inches, pounds and dollars.

size limit 130
divisor 139
round billable weight up to 1

zones        2       5       8
up to 10    19.80   27.50   36.00
up to 50    54.00   81.25  112.00

surcharge Residential: 0 if marked residential
