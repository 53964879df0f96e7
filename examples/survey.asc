ncols 17
nrows 13
xllcorner 0
yllcorner 0
cellsize 10
nodata_value -9999
  499   492   485   479   474   468   463   458   454   451   450   450   453   457   464   472   482
  486   479   473   467   461   455   450   445   441   438   437   438   440   445   451   460   469
  475   468   462   456   450   444   439   434   430   427   426   426   429   433   440   448   458
  466   458   452   446   440   435   429   424   420   418   416   417   419   424   430   439   448
  458   451   445   439   433   427   422 -9999 -9999 -9999 -9999 -9999   412   416   423   431   441
  453   446   440   434   428   422 -9999 -9999 -9999 -9999 -9999 -9999 -9999   412   418   426   436
  451   444   438   432   426   420 -9999 -9999 -9999 -9999 -9999 -9999 -9999   410   416   425   434
  453   446   439   433   427   422 -9999 -9999 -9999 -9999 -9999 -9999 -9999   411   418   426   436
  457   450   444   438   432   426   421 -9999 -9999 -9999 -9999 -9999   411   415   422   430   440
  465   457   451   445   439   433   428   423   419   416   415   416   418   423   429   438   447
  474   467   461   455   449   443   438   433   429   426   425   425   428   432   439   447   457
  486   479   472   466   460   455   449   445   441   438   436   437   439   444   451   459   469
  499   492   485   479   473   468   463   458   454   451   449   450   453   457   464   472   482
