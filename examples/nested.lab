# A customer's service crosses a provider's network, which one operator's link is part of.
#
#        shop ------- edge-a ------- core ------- edge-b ------- office
# 5  acme/1 >-------- o ------------------------------- o --------< acme/2
# 3             metro/1 >---------- o -- o ----------< metro/2
# 0                     wire/1 >--< wire/2

bridge shop
  port wan
    mep acme/1 level 5 down peers 2

bridge edge-a
  port customer
    mip level 5
    mep metro/1 level 3 up peers 2
  port core
    mep wire/1 level 0 down peers 2 interval 100ms

bridge core
  port west
    mip level 3
    mep wire/2 level 0 down peers 1 interval 100ms
  port east
    mip level 3

bridge edge-b
  port core
  port customer
    mip level 5
    mep metro/2 level 3 up peers 1

bridge office
  port wan
    mep acme/2 level 5 down peers 1

link shop.wan edge-a.customer delay 1ms
link edge-a.core core.west delay 4ms
link core.east edge-b.core delay 6ms loss 0.5%
link edge-b.customer office.wan delay 1ms

# The customer sees only the provider's edges, and the provider sees its core.
at 1s trace acme/1 to office.wan
at 1.5s trace metro/1 to edge-b.customer
at 2s loopback metro/1 to core.east

# The provider's trace finds the break, just past core.east.
at 2.5s cut core.east
at 7s trace metro/1 to edge-b.customer
at 12.5s restore core.east

run 15s
