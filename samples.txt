TUNE st-anne St Anne
././././  ./././
././././  ./././
END

TUNE richmond Richmond
/../././  ./././
/../././  ./././
END

TUNE coronation Coronation
././././    ./././
././././    ./././
3=././././  4=./././
END

TUNE miles-lane Miles Lane
././././  ./././
././././  ./.<2/.<2/.<2/././
END

TUNE old-100th Old Hundredth
././././  ././././
././././  ././././
END

TUNE regent-square Regent Square
/./././.  /./././
/./././.  /./././
/./././.  /./././
END

TUNE cwm-rhondda Cwm Rhondda
|: /./././.  /./././ :|
/./././.  /./././  6=/./././
END

TEXT our-help O God, our help in ages past
O *God, our *help in *a-ges *past,
Our *hope for *years to *come,
Our *shel-ter ~from the *storm-y *blast,
And ~our e-*ter-nal *home.

*Un-der the *shad-ow ~of thy *throne
Thy *saints have *dwelt se-*cure;
Suf-*fi-cient ~is thine *arm a-*lone,
And ~our de-*fence is *sure.
END

TEXT all-hail All hail the power of Jesus' name
All *hail the *pow-(er) of *Je-sus' *name!
Let *an-gels *pros-trate *fall;
Bring *forth the *roy-al *di-a-~dem,
And *crown him *Lord of *all.

Let *ev-(er)-y *kin-dred, *ev-(er)-y *tribe
On *this ter-*res-trial *ball
To *him all *maj-es-~ty as-*cribe,
And *crown him *Lord of *all.
END

TEXT guide-me Guide me, O thou great Redeemer
*Guide me, ~O thou *great Re-*deem-er,
*Pil-grim ~through this *bar-ren *land;
*I am *weak, but *thou art *might-y,
*Hold me ~with thy *pow-(er)-ful *hand:
*Bread of *heav-en, *bread of *heav-en,
*Feed me *now and *ev-er-*more.
END
