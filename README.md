# When the Water Reaches Us

A UDP server that turns upstream river readings into a village's expected flood time and depth.
