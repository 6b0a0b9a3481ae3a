# Ground service, in inches, pounds and dollars. The rules take effect from top to bottom.

round sides up to 1
size limit 165                # length plus girth
divisor 139
round billable weight up to 1

zones        2       5       8
up to 1      9.45   10.60   11.85
up to 5     11.20   14.35   17.90
up to 10    13.05   18.40   26.15
up to 30    22.70   38.95   61.30
up to 70    41.10   72.25  118.60

surcharge Residential: 4.15 if marked residential
surcharge Extra handling: 18.50 if length over 48 or actual weight over 50
surcharge Fuel: 16.25% of total
round surcharge up to 0.01

round total up to 0.05
